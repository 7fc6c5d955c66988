// What each GET of orders replies, as a function of the stored data and the caller.
import error
import json { Json }
import server/http { SignedIn }
import ./access
import ./glass { Money }
import ./hazard { HazardRules }
import ./history { Entry, Step }
import ./opening { Dimensions }
import ./order { Details, Order, Pane, Stage }
import ./paging { Page, PageSize, Wanted }
import ./person { Role }
import ./state { State }

pub data PaneReply {
  size: Dimensions,
  width_measurer: Text,
  height_measurer: Text,
  cutter: Text,
  cut_at: Moment,
}

fn pane_reply(pane: Pane) -> PaneReply {
  PaneReply {
    size: pane.size,
    width_measurer: pane.measurers.width.id(),
    height_measurer: pane.measurers.height.id(),
    cutter: pane.cutter,
    cut_at: pane.cut_at,
  }
}

pub data OrderReply {
  id: Text,
  revision: Int,
  stage: Stage,
  installer: Text,
  details: Details,
  price: Money,
  width_measurer: Text,
  height_measurer: Text,
  surveyor: Text?,
  hazards: List<Text>,  // under the rules as they are now
  pane: PaneReply?,
  replaces: Text?,
  replaced_by: Text?,
}

pub OrderReply is Json

// This isn't given the State, so it can't show anything of another order.
pub fn reply_for(rules: HazardRules?, id: Str, shown: Order) -> OrderReply {
  OrderReply {
    id,
    revision: shown.revision,
    stage: shown.stage,
    installer: shown.installer,
    details: shown.details,
    price: shown.details.glass.price(shown.details.opening.size),
    width_measurer: shown.measurers.width.id(),
    height_measurer: shown.measurers.height.id(),
    surveyor: shown.surveyor,
    hazards: hazard.names_of_hazards(rules else [], shown.details.opening),
    pane: shown.pane.map(pane_reply),
    replaces: shown.replaces,
    replaced_by: shown.replaced_by,
  }
}

// This doesn't call access.stet, or a slip there would change the claims along with the code.
spec fn may_see(caller: SignedIn<Text>, order: Order) -> Bool {
  caller.role != Role.installer.rank or order.installer == caller.id
}

pub fn show(state: State, caller: SignedIn<Text>, id: Str) -> OrderReply {
  // Another installer's order gets the very refusal that a missing one does.
  claim if state.orders.row(id) is some(row) and may_see(caller, row) {
    succeeds and result == reply_for(state.hazard_rules?.rules, id, row)
  } else {
    fails error.not_found()
  }

  actor = access.reader(caller, :see_orders)
  reply_for(state.hazard_rules?.rules, id, access.find_order(state, actor, id))
}

pub data WantedOrders { stage: Stage?, from: Text = "", limit: PageSize = 50 }
pub WantedOrders is http.Query

pub fn list(state: State, caller: SignedIn<Text>, wanted: WantedOrders) -> Page<OrderReply> {
  claim succeeds and every item in result.items {
    state.orders.row(item.id) is some(row)
      and may_see(caller, row)
      and (wanted.stage is none or wanted.stage == row.stage)
      and item == reply_for(state.hazard_rules?.rules, item.id, row)
  }

  WantedOrders { stage, from, limit } = wanted
  rules = state.hazard_rules?.rules
  page = match (access.only_orders_of(access.reader(caller, :see_orders)), stage) {
    (none, none) => state.orders.all().page(from, limit, (id, row) => reply_for(rules, id, row))
    (none, some(at)) => state.orders
      .all_with_key(it => it.stage, at.name)
      .page(from, limit, (id, row) => reply_for(rules, id, row))
    (some(installer), none) => state.orders
      .all_with_key(it => it.installer, installer)
      .page(from, limit, (id, row) => reply_for(rules, id, row))
    (some(installer), some(at)) => state.orders
      .all_with_key(it => it.installer_and_stage, (installer, at.name))
      .page(from, limit, (id, row) => reply_for(rules, id, row))
  }

  Page { items: page.items, next: page.next }
}

pub data EntryReply {
  revision: Int,
  step: Step,
  by: Text?,
  at: Moment?,
  stage: Stage,
  details: Details,
}

pub EntryReply is Json

fn entry_reply(revision: Int, shown: Entry) -> EntryReply {
  Entry { step, by, at, stage, details } = shown
  EntryReply { revision, step, by, at, stage, details }
}

pub fn list_history(
  state: State,
  caller: SignedIn<Text>,
  id: Str,
  wanted: Wanted,
) -> Page<EntryReply> {
  claim if state.orders.row(id) is some(row) and may_see(caller, row) {
    succeeds and every item in result.items {
      if state.histories.row((id, row.revision)) is none {
        item == entry_reply(row.revision, history.earlier(row))
      } else {
        state.histories.row((id, item.revision)) is some(entry)
          and item == entry_reply(item.revision, entry)
      }
    }
  } else {
    fails error.not_found()
  }

  saved = access.find_order(state, access.reader(caller, :see_orders), id)
  if not state.histories.has((id, saved.revision)) {
    return Page { items: [entry_reply(saved.revision, history.earlier(saved))], next: none }
  }

  page = state.histories.all()
    .under(id)
    .page(wanted.from, wanted.limit, (key, entry) => entry_reply(key.1, entry))
  Page { items: page.items, next: page.next }
}

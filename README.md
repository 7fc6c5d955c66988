# Glass Order Verifier

An HTTP service that keeps a glass shop's orders, and settles who pays when a pane doesn't fit.

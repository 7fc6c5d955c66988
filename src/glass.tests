import ./samples { size }

expect Glass.annealed.price(size(1000, 1200)) == 72.00
expect Glass.tempered.price(size(1000, 1200)) == 144.00
expect Glass.laminated.price(size(333, 333)) == 15.53
expect Glass.annealed.price(size(1, 1)) == 0.01
expect Glass.laminated.price(size(20_000, 20_000)) == 56_000.00

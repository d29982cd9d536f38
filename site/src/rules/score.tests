import ./crows { residents }

// Four speeches, and four more for each quirk.
expect par_for(Taste {}) == 4
expect residents.map(crow => par_for(crow.taste)) == [8, 12, 12, 12, 16, 12, 12, 24]

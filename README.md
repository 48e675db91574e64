# portcall

A library that turns a ship's prepaid port estimate into a final account for its owner and each hirer.

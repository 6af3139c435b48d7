# Yes, No or Not Asked

A Stet package that works out which tax forms a client needs, and which question to ask next.

// Splits a web form upload into fields and files as it arrives.

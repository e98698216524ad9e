# Buying Before the Price Rises

An HTTP service on Postgres that decides how many extra pallets a wholesaler should buy ahead of
announced price rises, and then follows those units to see whether the gamble paid.

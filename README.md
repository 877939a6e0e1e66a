# stockmatch
Keeps customer requests matched with branch stock, and reports only the matches that each batch of
changes gains or loses.

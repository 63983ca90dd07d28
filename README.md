# shelflife

Converts shipping temperature logs into shelf life used up, separately for each way a cosmetic can spoil.

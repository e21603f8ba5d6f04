010002 030002 020004  # in the hold
020182 020184 010282  # on deck

020002:NLRTM 020004:DEHAM 020006:NLRTM 060002:DEHAM  # in the hold
020382:NLRTM 020384:BEANR 010482 020582:DEHAM        # on deck, forward
060182:NLRTM 060184:NLRTM 060186:DEHAM               # on deck, aft

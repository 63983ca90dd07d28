product,storage_c,freeze_c,melt_c
rose cream,25,-2,52
lip balm,25,-15,46

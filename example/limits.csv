product,quality,min_percent
rose cream,scent,80
rose cream,color,90
rose cream,retinol,90
lip balm,scent,80
lip balm,color,90

product,quality,oven_c,day,percent_left
rose cream,scent,30,45,98.1
rose cream,scent,30,90,96.3
rose cream,scent,40,45,95.5
rose cream,scent,40,90,91.3
rose cream,scent,50,45,90.4
rose cream,scent,50,90,81.6
rose cream,color,30,45,99.6
rose cream,color,30,90,98.6
rose cream,color,40,45,98.8
rose cream,color,40,90,97.4
rose cream,color,50,45,97.5
rose cream,color,50,90,95.3
rose cream,retinol,30,45,99.0
rose cream,retinol,30,90,97.9
rose cream,retinol,40,45,95.9
rose cream,retinol,40,90,92.2
rose cream,retinol,50,45,85.9
rose cream,retinol,50,90,73.4
lip balm,scent,35,45,97.7
lip balm,scent,35,90,95.3
lip balm,scent,45,45,95.0
lip balm,scent,45,90,90.5
lip balm,color,35,45,98.9
lip balm,color,35,90,97.6
lip balm,color,45,45,97.3
lip balm,color,45,90,94.6

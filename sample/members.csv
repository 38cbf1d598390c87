member,state,age,spouse,pension,salary
Anna,working,25,assumed,28000,62000
Beat,working,52,49,41500.50,98000
Chiara,disabled,58,nobody,22000,71000
Didier,retired,70,67,36000,0
Erika,widowed,81,nobody,30000,0

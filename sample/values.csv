member,old age,disability,spouse,total
Anna,214422.96,24017.75,49984.27,288424.98
Beat,526214.59,19325.21,130509.37,676049.17
Chiara,295748.33,180597.15,0.00,476345.48
Didier,509489.36,0.00,119268.79,628758.15
Erika,0.00,0.00,179366.72,179366.72

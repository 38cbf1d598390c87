member,old age,disability,spouse,total
Anna,208636.73,24692.10,49984.27,283313.10
Beat,512014.60,20490.80,130509.37,663014.77
Chiara,287767.52,177882.99,0.00,465650.51
Didier,492989.36,0.00,119268.79,612258.15
Erika,0.00,0.00,171116.72,171116.72

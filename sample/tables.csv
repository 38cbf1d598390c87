table,first age,last age,chance
death,18,29,0.0004
death,30,39,0.0006
death,40,49,0.0012
death,50,54,0.0024
death,55,59,0.0040
death,60,64,0.0067
death,65,69,0.0113
death,70,74,0.0194
death,75,79,0.0331
death,80,84,0.0565
death,85,89,0.0957
death,90,94,0.1598
death,95,99,0.2604
death,100,104,0.4070
death,105,109,0.5957
death,110,110,1
spouse death,15,29,0.0004
spouse death,30,39,0.0005
spouse death,40,49,0.0010
spouse death,50,54,0.0018
spouse death,55,59,0.0030
spouse death,60,64,0.0049
spouse death,65,69,0.0083
spouse death,70,74,0.0140
spouse death,75,79,0.0240
spouse death,80,84,0.0410
spouse death,85,89,0.0698
spouse death,90,94,0.1178
spouse death,95,99,0.1950
spouse death,100,104,0.3132
spouse death,105,109,0.4785
spouse death,110,110,1
disabled death,18,29,0.0104
disabled death,30,39,0.0106
disabled death,40,49,0.0112
disabled death,50,54,0.0124
disabled death,55,59,0.0140
disabled death,60,64,0.0167
disablement,18,39,0.001
disablement,40,49,0.003
disablement,50,63,0.008
disablement,64,64,0

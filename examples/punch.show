# Characters are listed from left to right, as the performers see them.
performers Ann, Ben

puppet Punch: on 6s, off 3s
puppet Judy: on 6s, off 3s
puppet Baby: on 2s, off 1s
puppet Constable: on 8s, off 4s
puppet Crocodile: on 20s, off 10s

scene Minding the baby, 2m: Punch, Baby, Judy
break 5s
scene The arrest, 1m30s: Punch, Constable, Judy
break 5s
scene Sausages, 3m: Punch, Constable, Crocodile
break 30s
scene Finale, 1m: Judy, Punch, Constable, Crocodile

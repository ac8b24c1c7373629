# Ann and Ben need five seconds to switch places.
performers Ann, Ben
switch 5s

puppet Punch: on 2s, off 1s
puppet Judy: on 8s, off 4s
puppet Baby: on 4s, off 2s
puppet Clown: on 4s, off 2s

scene Opening, 10s: Clown, Baby, Punch, Judy
break 5s
scene The quarrel, 30s: Clown, Punch, Judy
break 5s
scene Bedtime, 60s: Baby, Clown

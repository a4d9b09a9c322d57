{"wall":{"number":0,"coats":[{"white":0,"yellow":5,"red":1,"blue":0,"black":0},{"white":5,"yellow":0,"red":0,"blue":2,"black":0},{"white":2,"yellow":4,"red":0,"blue":1,"black":0},{"white":5,"yellow":3,"red":1,"blue":0,"black":0},{"white":7,"yellow":0,"red":2,"blue":1,"black":0},{"white":5,"yellow":0,"red":0,"blue":1,"black":1}]},"patch":5,"round":{"job":{"target":{"recipe":{"white":7,"yellow":0,"red":0,"blue":3,"black":1},"surround":{"lightness":690,"a":140,"b":95}},"start":{"white":0,"yellow":0,"red":0,"blue":0,"black":0},"answer":{"white":7,"yellow":0,"red":0,"blue":3,"black":1}},"added":["white","white","white","white","white","black","blue"],"attempts":[{"called":{"white":5,"yellow":0,"red":0,"blue":0,"black":1}},{"called":{"white":5,"yellow":0,"red":0,"blue":1,"black":1}}],"stage":"matched"},"log":[{"number":1,"motif":"sun","target":{"recipe":{"white":0,"yellow":5,"red":1,"blue":0,"black":0},"surround":{"lightness":950,"a":0,"b":65}},"first_call":{"white":0,"yellow":5,"red":1,"blue":0,"black":0},"coat":{"white":0,"yellow":5,"red":1,"blue":0,"black":0},"calls":1,"dumped":0,"slips":[]},{"number":2,"motif":"whale","target":{"recipe":{"white":5,"yellow":0,"red":0,"blue":2,"black":0},"surround":{"lightness":290,"a":-15,"b":-75}},"first_call":{"white":5,"yellow":0,"red":0,"blue":2,"black":0},"coat":{"white":5,"yellow":0,"red":0,"blue":2,"black":0},"calls":1,"dumped":0,"slips":[]},{"number":3,"motif":"tree","target":{"recipe":{"white":2,"yellow":4,"red":0,"blue":1,"black":0},"surround":{"lightness":310,"a":85,"b":-35}},"first_call":{"white":2,"yellow":4,"red":0,"blue":1,"black":0},"coat":{"white":2,"yellow":4,"red":0,"blue":1,"black":0},"calls":1,"dumped":0,"slips":[]},{"number":4,"motif":"boat","target":{"recipe":{"white":5,"yellow":3,"red":1,"blue":0,"black":0},"surround":{"lightness":540,"a":-90,"b":-30}},"first_call":{"white":5,"yellow":3,"red":1,"blue":0,"black":0},"coat":{"white":5,"yellow":3,"red":1,"blue":0,"black":0},"calls":1,"dumped":0,"slips":[]},{"number":5,"motif":"cloud","target":{"recipe":{"white":7,"yellow":0,"red":2,"blue":1,"black":0},"surround":{"lightness":400,"a":5,"b":-135}},"first_call":{"white":7,"yellow":0,"red":2,"blue":1,"black":0},"coat":{"white":7,"yellow":0,"red":2,"blue":1,"black":0},"calls":1,"dumped":0,"slips":[]},{"number":6,"motif":"gull","target":{"recipe":{"white":7,"yellow":0,"red":0,"blue":3,"black":1},"surround":{"lightness":690,"a":140,"b":95}},"first_call":{"white":5,"yellow":0,"red":0,"blue":0,"black":1},"coat":{"white":5,"yellow":0,"red":0,"blue":1,"black":1},"calls":2,"dumped":0,"slips":[]}]}

{"wall":{"number":2,"coats":[{"white":6,"yellow":1,"red":0,"blue":0,"black":0},{"white":2,"yellow":2,"red":3,"blue":0,"black":0},null,null,null,null]},"patch":2,"round":{"job":{"target":{"recipe":{"white":5,"yellow":1,"red":0,"blue":4,"black":0},"surround":{"lightness":540,"a":160,"b":90}},"start":{"white":1,"yellow":3,"red":0,"blue":3,"black":0},"answer":{"white":8,"yellow":0,"red":0,"blue":5,"black":0},"fault":"blue"},"added":[],"attempts":[],"stage":"mixing"},"log":[{"number":1,"motif":"sun","target":{"recipe":{"white":0,"yellow":5,"red":1,"blue":0,"black":0},"surround":{"lightness":950,"a":0,"b":65}},"first_call":{"white":0,"yellow":5,"red":1,"blue":0,"black":0},"coat":{"white":0,"yellow":5,"red":1,"blue":0,"black":0},"calls":1,"dumped":0,"slips":[]},{"number":2,"motif":"whale","target":{"recipe":{"white":5,"yellow":0,"red":0,"blue":2,"black":0},"surround":{"lightness":290,"a":-15,"b":-75}},"first_call":{"white":5,"yellow":0,"red":0,"blue":2,"black":0},"coat":{"white":5,"yellow":0,"red":0,"blue":2,"black":0},"calls":1,"dumped":0,"slips":[]},{"number":3,"motif":"tree","target":{"recipe":{"white":2,"yellow":4,"red":0,"blue":1,"black":0},"surround":{"lightness":310,"a":85,"b":-35}},"first_call":{"white":2,"yellow":4,"red":0,"blue":1,"black":0},"coat":{"white":2,"yellow":4,"red":0,"blue":1,"black":0},"calls":1,"dumped":0,"slips":[]},{"number":4,"motif":"boat","target":{"recipe":{"white":5,"yellow":3,"red":1,"blue":0,"black":0},"surround":{"lightness":540,"a":-90,"b":-30}},"first_call":{"white":5,"yellow":3,"red":1,"blue":0,"black":0},"coat":{"white":5,"yellow":3,"red":1,"blue":0,"black":0},"calls":1,"dumped":0,"slips":[]},{"number":5,"motif":"cloud","target":{"recipe":{"white":7,"yellow":0,"red":2,"blue":1,"black":0},"surround":{"lightness":400,"a":5,"b":-135}},"first_call":{"white":7,"yellow":0,"red":2,"blue":1,"black":0},"coat":{"white":7,"yellow":0,"red":2,"blue":1,"black":0},"calls":1,"dumped":0,"slips":[]},{"number":6,"motif":"gull","target":{"recipe":{"white":7,"yellow":0,"red":0,"blue":3,"black":1},"surround":{"lightness":690,"a":140,"b":95}},"first_call":{"white":7,"yellow":0,"red":0,"blue":3,"black":1},"coat":{"white":7,"yellow":0,"red":0,"blue":3,"black":1},"calls":1,"dumped":0,"slips":[]},{"number":7,"motif":"tulip","target":{"recipe":{"white":5,"yellow":0,"red":2,"blue":0,"black":0},"surround":{"lightness":340,"a":-60,"b":5}},"first_call":{"white":5,"yellow":0,"red":2,"blue":0,"black":0},"coat":{"white":5,"yellow":0,"red":2,"blue":0,"black":0},"calls":1,"dumped":0,"slips":[]},{"number":8,"motif":"leaf","target":{"recipe":{"white":0,"yellow":8,"red":0,"blue":1,"black":0},"surround":{"lightness":560,"a":190,"b":5}},"first_call":{"white":0,"yellow":8,"red":0,"blue":1,"black":0},"coat":{"white":0,"yellow":8,"red":0,"blue":1,"black":0},"calls":1,"dumped":0,"slips":[]},{"number":9,"motif":"butterfly","target":{"recipe":{"white":6,"yellow":0,"red":1,"blue":3,"black":0},"surround":{"lightness":910,"a":-10,"b":130}},"first_call":{"white":6,"yellow":0,"red":1,"blue":3,"black":0},"coat":{"white":6,"yellow":0,"red":1,"blue":3,"black":0},"calls":1,"dumped":0,"slips":[]},{"number":10,"motif":"pear","target":{"recipe":{"white":4,"yellow":7,"red":0,"blue":0,"black":1},"surround":{"lightness":350,"a":50,"b":-115}},"first_call":{"white":4,"yellow":7,"red":0,"blue":0,"black":1},"coat":{"white":4,"yellow":7,"red":0,"blue":0,"black":1},"calls":1,"dumped":0,"slips":[]},{"number":11,"motif":"mushroom","target":{"recipe":{"white":4,"yellow":1,"red":5,"blue":1,"black":0},"surround":{"lightness":680,"a":-125,"b":100}},"first_call":{"white":4,"yellow":1,"red":5,"blue":1,"black":0},"coat":{"white":4,"yellow":1,"red":5,"blue":1,"black":0},"calls":1,"dumped":0,"slips":[]},{"number":12,"motif":"watering_can","target":{"recipe":{"white":7,"yellow":1,"red":1,"blue":3,"black":0},"surround":{"lightness":480,"a":115,"b":90}},"first_call":{"white":7,"yellow":1,"red":1,"blue":3,"black":0},"coat":{"white":7,"yellow":1,"red":1,"blue":3,"black":0},"calls":1,"dumped":0,"slips":[]},{"number":13,"motif":"moon","target":{"recipe":{"white":6,"yellow":1,"red":0,"blue":0,"black":0},"surround":{"lightness":250,"a":10,"b":-85}},"first_call":{"white":6,"yellow":1,"red":0,"blue":0,"black":0},"coat":{"white":6,"yellow":1,"red":0,"blue":0,"black":0},"calls":1,"dumped":0,"slips":[]},{"number":14,"motif":"balloon","target":{"recipe":{"white":2,"yellow":2,"red":3,"blue":0,"black":0},"surround":{"lightness":860,"a":55,"b":55}},"first_call":{"white":2,"yellow":2,"red":3,"blue":0,"black":0},"coat":{"white":2,"yellow":2,"red":3,"blue":0,"black":0},"calls":1,"dumped":0,"slips":[]}]}

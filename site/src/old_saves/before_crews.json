{"wall":{"number":0,"coats":[{"white":0,"yellow":5,"red":1,"blue":0,"black":0},{"white":5,"yellow":0,"red":0,"blue":2,"black":0},null,null,null,null]},"patch":2,"round":{"job":{"target":{"recipe":{"white":2,"yellow":4,"red":0,"blue":1,"black":0},"surround":{"lightness":310,"a":85,"b":-35}},"start":{"white":0,"yellow":0,"red":0,"blue":0,"black":0},"answer":{"white":2,"yellow":4,"red":0,"blue":1,"black":0}},"added":["white"],"attempts":[],"stage":"mixing"},"log":[{"number":1,"motif":"sun","target":{"recipe":{"white":0,"yellow":5,"red":1,"blue":0,"black":0},"surround":{"lightness":950,"a":0,"b":65}},"first_call":{"white":0,"yellow":5,"red":1,"blue":0,"black":0},"coat":{"white":0,"yellow":5,"red":1,"blue":0,"black":0},"calls":1,"dumped":0,"slips":[]},{"number":2,"motif":"whale","target":{"recipe":{"white":5,"yellow":0,"red":0,"blue":2,"black":0},"surround":{"lightness":290,"a":-15,"b":-75}},"first_call":{"white":5,"yellow":0,"red":0,"blue":2,"black":0},"coat":{"white":5,"yellow":0,"red":0,"blue":2,"black":0},"calls":1,"dumped":0,"slips":[]}]}

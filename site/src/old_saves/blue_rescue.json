{"wall":{"number":0,"coats":[{"white":0,"yellow":5,"red":1,"blue":0,"black":0},{"white":1,"yellow":0,"red":0,"blue":2,"black":0},{"white":0,"yellow":2,"red":0,"blue":3,"black":0},null,null,null]},"patch":4,"round":{"job":{"target":{"recipe":{"white":7,"yellow":0,"red":2,"blue":1,"black":0},"surround":{"lightness":400,"a":5,"b":-135}},"start":{"white":7,"yellow":0,"red":0,"blue":2,"black":1},"answer":{"white":7,"yellow":0,"red":3,"blue":0,"black":0},"fault":"blue"},"added":["white"],"attempts":[{"called":{"white":7,"yellow":0,"red":1,"blue":2,"black":1}},{"dumped":{"white":7,"yellow":0,"red":1,"blue":2,"black":1}}],"stage":"mixing"},"log":[{"number":1,"motif":"sun","target":{"recipe":{"white":0,"yellow":5,"red":1,"blue":0,"black":0},"surround":{"lightness":950,"a":0,"b":65}},"first_call":{"white":0,"yellow":1,"red":1,"blue":0,"black":0},"coat":{"white":0,"yellow":5,"red":1,"blue":0,"black":0},"calls":2,"dumped":2,"slips":["black","surround"]},{"number":2,"motif":"whale","target":{"recipe":{"white":5,"yellow":0,"red":0,"blue":2,"black":0},"surround":{"lightness":290,"a":-15,"b":-75}},"first_call":{"white":1,"yellow":0,"red":0,"blue":2,"black":0},"coat":{"white":1,"yellow":0,"red":0,"blue":2,"black":0},"calls":1,"dumped":0,"slips":["blue"]},{"number":3,"motif":"tree","target":{"recipe":{"white":2,"yellow":4,"red":0,"blue":1,"black":0},"surround":{"lightness":310,"a":85,"b":-35}},"first_call":{"white":0,"yellow":2,"red":0,"blue":3,"black":0},"coat":{"white":0,"yellow":2,"red":0,"blue":3,"black":0},"calls":1,"dumped":0,"slips":["blue"]}]}

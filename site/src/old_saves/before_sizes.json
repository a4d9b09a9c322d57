{"wall":{"number":0,"coats":[null,null,null,null,null,null]},"patch":0,"round":{"job":{"target":{"recipe":{"white":0,"yellow":5,"red":1,"blue":0,"black":0},"surround":{"lightness":950,"a":0,"b":65}},"start":{"white":0,"yellow":0,"red":0,"blue":0,"black":0},"answer":{"white":0,"yellow":5,"red":1,"blue":0,"black":0}},"added":["yellow","yellow","yellow","yellow","yellow","yellow","yellow","yellow","yellow","yellow","yellow","yellow","yellow","yellow","yellow","red","red","red"],"attempts":[],"stage":"mixing"},"log":[]}

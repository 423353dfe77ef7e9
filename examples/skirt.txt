units cm
width 140
repeat 5 4
nap no
gap 0.5
tolerance 0.2

piece front
  outline 6,0 44,0 50,20 50,60 0,60 0,20
  grain 25,10 25,50
  point left 1,40
  point right 49,40
  point pocket 30,14

piece back copies front

piece pocket
  outline 0,0 14,0 14,13 7,16 0,13
  grain 7,2 7,12
  point corner 1,1

seam left-side  front.left   back.right
seam right-side front.right  back.left
seam patch      front.pocket pocket.corner

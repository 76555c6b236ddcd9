# gluedgrids

Rectangular grids joined edge to edge into cubes, tubes, twisted bands or surfaces of your own,
with steps and neighborhoods that turn correctly across every seam.

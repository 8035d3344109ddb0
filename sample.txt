brass key: 30
scallop shell: 24
goat bell: 41
glass bead: 3
cork: 9
tin soldier: 17
pine cone: 22 g

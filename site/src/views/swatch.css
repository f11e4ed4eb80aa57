.frame { display: block; width: 100%; height: 100%; overflow: visible }
.definitions { position: absolute; width: 0; height: 0 }

.frame { display: block; width: 100%; height: 100%; overflow: visible }

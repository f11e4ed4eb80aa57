.definitions { position: absolute; width: 0; height: 0 }

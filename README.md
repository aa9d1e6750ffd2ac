# Wake the Demo

A TCP relay that holds a visitor's connection while a sleeping demo environment starts.

/* The executor has to be able to read a whole address, to find a typo in it. */
.list small { display: block; white-space: normal; overflow-wrap: anywhere }

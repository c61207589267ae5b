// The demos are a project of their own, so that they use the package just as your program would.
stet 55

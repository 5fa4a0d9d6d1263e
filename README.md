# zipper
A cursor for navigating, editing and walking any tree that you can take apart and rebuild.

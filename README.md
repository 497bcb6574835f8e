# walkcheck

Decides whether a directory walker's report is a legitimate view of a tree that was changing while
it ran.

    walkcheck survey TREE    # lists all that's in a tree

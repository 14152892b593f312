install ann north 1000
install bo north 500
update ann 1010
update bo 504
update ann 1030
read usage ann    # Neither Bo's usage nor the total is needed for this.
update bo 507     # The total's chain is at a limit of 3, so it's evaluated first.
update bo 490
reset north       # Nobody read Bo's usage, and now nobody can.
update ann 1042
report

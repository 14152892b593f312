install ann north 1000  # Ann's meter is in the north, and reads 1000.
install bo north 500
update ann 1010         # It now reads 1010, so she has used 10.
update bo 504
update ann 1030
close north jan         # This ends January, and keeps its bills.
update ann 1038         # This counts toward February.

-- Someone else changes an edited cell. The new buffer writes nothing until that row is reverted.
columns sku stock
row bolt 10
row nut 50

set #1 stock=8
set #2 stock=45
other update sku=bolt set stock=3
refresh
save
revert #1
save

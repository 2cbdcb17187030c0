line 10: save
  old: saved with 2 writes
    update sku="bolt" set stock=8
    update sku="nut" set stock=45
  new: 1 conflict, nothing written
    sku="bolt": someone else changed stock from 10 to 3
line 12: save
  old: saved with 0 writes
  new: saved with 1 write
    update sku="nut" set stock=45
1 final row differs
  old: sku="bolt" stock=8
  new: sku="bolt" stock=3

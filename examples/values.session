columns id a b c d e f  -- Text that would be a mistake as a bare word can be quoted.
add id=0 a=-7 b=0.5 c=0123abc d=+1555 e="02134" f=null
add id=10 a=O'Neil b=1,000 c=Nullable d="NULL" e="8," f="'tis"
save
delete #1

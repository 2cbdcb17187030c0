-- An edit stays with Ann through a sort, a refresh and someone else's change to her key.
-- The old buffer gives her city to Bo, who has taken that key.
columns id name city
row 1 Ann Oslo
row 2 Bo Lima

set #1 city=Accra
sort name desc
other update id=1 set id=9
other update id=2 set id=1
refresh
show
save

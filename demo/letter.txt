Dear Ann,
The harbor master kept a ledger of every boat that
came in before dawn. When he fell ill, the har-
bor committee had to guess what the fishing co-
op owed, and the co-op had to guess too. They now
ask each of us to do two things:
1. Count the boats that went out in March, and the
   days on which they did.
2. Check this against the figures below.

boat      owner       what it brought to market
gull      Ann Reed    herring and a few lobster
tern      Bob Reed    nothing but some old rope

On the last page he had copied out some unex-
pectedly cheerful lines:

So long as men can breathe or eyes can see,
So long lives this, and this gives life to thee.

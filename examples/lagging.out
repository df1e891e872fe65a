entry 2: set 1 1 DET
entry 3: set 1 2 VERB
entry 4: set 2 1 PRON
entry 5: set 1 2 ADJ
entry 6: delete 1 1
entry 7: set 2 2 AUX
entry 8: reset 2
entry 9: set 1 3 VERB
entry 10: set 2 1 PROPN
entry 11: set 1 4 ADV
entry 12: set 1 2 NOUN
node 2 lost power while cleaning: discarded 4 of 12 entries
node 2 has applied 12 of 12
  5-8: 5 set 1 2 ADJ | 6 delete 1 1 | 7 set 2 2 AUX | 8 reset 2
  9-12: 9 set 1 3 VERB | 10 set 2 1 PROPN | 11 set 1 4 ADV | 12 set 1 2 NOUN
node 1 cleaned: discarded 6 of 12 entries
node 1 has applied 12 of 12
  5-8: 6 delete 1 1 | 8 reset 2
  9-12: 9 set 1 3 VERB | 10 set 2 1 PROPN | 11 set 1 4 ADV | 12 set 1 2 NOUN
node 3 has applied 9 of 9
  1-4: 1 new leader | 2 set 1 1 DET | 3 set 1 2 VERB | 4 set 2 1 PRON
  5-8: 6 delete 1 1 | 8 reset 2
  9-12: 9 set 1 3 VERB
node 3 won't read 1 2: partway through a stretch with gaps, until entry 12
node 3 reads 1 2 as of entry 12: NOUN
node 1 cleaned: discarded 2 of 6 entries
node 2 cleaned: discarded 4 of 8 entries
node 3 cleaned: discarded 6 of 10 entries
node 1 has applied 12 of 12
  9-12: 9 set 1 3 VERB | 10 set 2 1 PROPN | 11 set 1 4 ADV | 12 set 1 2 NOUN
The full log would have 12 entries, 381 bytes.
node  state     applied  entries  deletions  bytes  saved
1     leader         12        4          0    148    233  (61%)
2     follower       12        4          0    148    233  (61%)
3     follower       12        4          0    148    233  (61%)
Labels of nodes 1, 2, 3 as of entry 12:
  sentence 1: 2=NOUN 3=VERB 4=ADV
  sentence 2: 1=PROPN

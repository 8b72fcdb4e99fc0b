As things stand: £448.30
  Ailsa is owed £252.50
    Sat 13 Mar 2027 10:00 to 14:00  AGM  working                  4h  100%  £192.00
    Sat 13 Mar 2027 14:00 to 16:00  AGM  released, 12d 5h notice  2h   50%   £48.00
    Sat 13 Mar 2027 10:00           AGM  travel                              £12.50
  Ben is owed £195.80
    Sat 13 Mar 2027 10:00 to 14:00  AGM  working                  4h  100%  £168.00
    Sat 13 Mar 2027 14:00 to 15:00  AGM  released, 12d 5h notice  1h   50%   £21.00
    Sat 13 Mar 2027 15:00 to 16:00  AGM  released, and filled     1h    0%    £0.00
    Sat 13 Mar 2027 10:00           AGM  travel                               £6.80

Finish at noon: £357.50, £90.80 less
  Ailsa is owed £252.50
    Sat 13 Mar 2027 10:00 to 12:00  AGM  working                  2h  100%  £96.00
    Sat 13 Mar 2027 12:00 to 13:00  AGM  minimum call-out         1h  100%  £48.00
    Sat 13 Mar 2027 13:00 to 14:00  AGM  released, 3d 3h notice   1h  100%  £48.00
    Sat 13 Mar 2027 14:00 to 16:00  AGM  released, 12d 5h notice  2h   50%  £48.00
    Sat 13 Mar 2027 10:00           AGM  travel                             £12.50
  Ben is owed £105.00
    Sat 13 Mar 2027 10:00 to 14:00  AGM  released, 3d 1h notice   4h  50%  £84.00
    Sat 13 Mar 2027 14:00 to 15:00  AGM  released, 12d 5h notice  1h  50%  £21.00
    Sat 13 Mar 2027 15:00 to 16:00  AGM  released, and filled     1h   0%   £0.00

Cancel: £345.00, £103.30 less
  Ailsa is owed £240.00
    Sat 13 Mar 2027 10:00 to 14:00  AGM  released, 3d 1h notice   4h  100%  £192.00
    Sat 13 Mar 2027 14:00 to 16:00  AGM  released, 12d 5h notice  2h   50%   £48.00
  Ben is owed £105.00
    Sat 13 Mar 2027 10:00 to 14:00  AGM  released, 3d 1h notice   4h  50%  £84.00
    Sat 13 Mar 2027 14:00 to 15:00  AGM  released, 12d 5h notice  1h  50%  £21.00
    Sat 13 Mar 2027 15:00 to 16:00  AGM  released, and filled     1h   0%   £0.00

Ailsa alone: not possible, as AGM needs 2 interpreters

# The flush overtakes the send that it depends on, and page-0 is sent again too soon.
1 submit send-a buffers=page-0
2 submit flush after=send-a
3 complete flush
4 complete send-a
5 submit send-b buffers=page-0,page-1
6 release send-a

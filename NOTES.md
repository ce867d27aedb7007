# Notes

## Open questions
None so far.

## Rules that must always hold
1. An image is called complete only when every block of it is stored, and would survive a power cut.
2. A report, even one that's cut short for space, never says that a missing block arrived.
3. After a restart, the receiver never asks for a block that its saved map records.
4. The image that arrives is the image that was sent, byte for byte. A damaged datagram is never written.
5. Every image gets there in the end, whatever is lost and whichever side restarts.
6. The sender never goes faster than the rate that I set.
7. Loss on the line doesn't slow the transfer down. A slow receiving disk does.

7.78s: ReceiverStats { blocks_stored: 6586747, duplicates: 0, lost_on_line: 66993, dropped_for_disk: 0, damaged_datagrams: 0, damaged_maps: 0, range_reports: 328, bitmap_reports: 0, failed_checks: 0 }
17.012352s: ReceiverStats { blocks_stored: 7482245, duplicates: 0, lost_on_line: 75481, dropped_for_disk: 0, damaged_datagrams: 0, damaged_maps: 0, range_reports: 509, bitmap_reports: 0, failed_checks: 0 }
SenderStats { blocks_sent: 14211457, blocks_resent: 496999, polls_sent: 829, damaged_replies: 0 }, 20506916130 bytes out, 518467 back
25.7s: ReceiverStats { blocks_stored: 1172362, duplicates: 0, lost_on_line: 12569, dropped_for_disk: 65239, damaged_datagrams: 0, damaged_maps: 0, range_reports: 268, bitmap_reports: 38, failed_checks: 0 }
52.10526s: ReceiverStats { blocks_stored: 1187578, duplicates: 0, lost_on_line: 12423, dropped_for_disk: 38497, damaged_datagrams: 0, damaged_maps: 0, range_reports: 284, bitmap_reports: 25, failed_checks: 0 }
SenderStats { blocks_sent: 2488665, blocks_resent: 144765, polls_sent: 762, damaged_replies: 0 }, 20492849601 bytes out, 207390 back

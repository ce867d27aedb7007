// A rate-paced transport for very large files on a fast link with a long round trip.

pub module

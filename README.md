# longhaul
A rate-paced transport for very large files on a fast link with a long round trip. SPEC.md says what it's for, and NOTES.md has its rules.

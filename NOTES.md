# Notes

## Open questions about the spec
- **How much room does each fitting take?** The spec gives no figures, and makers differ. The program starts from typical ones, lets her change them, and prints the ones it used. Someone should check the built-in figures against the fittings in the van.
- **Millimeters or inches?** Both are offered. The choice of pipe decides, and a job has one kind of pipe.
- **What does "prints" mean?** Here it's plain text on standard output, which can be sent to a printer.

## Rules that must always hold
1. My cut lengths plus the fittings' allowances come to exactly what I measured.
2. Lines that merely cross in the picture are never joined.
3. A distance that my measurements don't settle is asked for, and never taken from how long I drew it. One that they do settle isn't asked for.
4. Measurements that can't all be true are refused, and never averaged or dropped.
5. I'm never told to cut a piece that's too short to go into its fittings.
6. The fittings on the list are the ones that the run needs.

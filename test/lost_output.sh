#!/bin/sh
# An account that couldn't be written mustn't pass for one that was.
"$PROGRAM" demo/colombo.json >&-
test $? -eq 3

#!/bin/sh
# The rules are proved and tested as Stet, but they ship as JavaScript, where a comparison has given
# another answer (see site/src/rules/stars.stet). So this runs their tests again as JavaScript.
exec stet test --js site/src/rules

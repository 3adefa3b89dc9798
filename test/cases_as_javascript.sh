#!/bin/sh
# The page makes its cases as JavaScript, but the usual tests compare all 1,500 as native code.
exec stet test --js site/src/catalog.tests

# Shrink My Bug Report

A TCP server that shrinks a troublesome text, by asking its reporter about smaller versions of it.

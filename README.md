# Interpreter booking changes

A library that prices canceled, shortened and moved sign language interpreter bookings, with a small command that drives it.

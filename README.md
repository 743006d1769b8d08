# Hanging Mobile Balancer

A full-screen terminal program for planning a hanging mobile.

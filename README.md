# Authoritative name server

A DNS server over UDP. So far it has no zones, and refuses every query.

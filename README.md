# Authoritative name server

A DNS server over UDP. It answers from zone files.

$ORIGIN example.test.
$TTL 1h

@       SOA   ns admin (
                1    ; serial
                1d   ; refresh
                2h   ; retry
                4w   ; expire
                5m ) ; how long callers remember that something is missing
        NS    ns
        MX    10 mail
        TXT   "v=spf1 mx -all"

ns      A     192.0.2.1
mail    A     192.0.2.2
web     A     192.0.2.3
        AAAA  2001:db8::3
www     CNAME web
*.apps  CNAME web
_http._tcp SRV 0 0 80 web

; Another server answers for lab.example.test.
lab     NS    ns.lab
ns.lab  A     192.0.2.53

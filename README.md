# Ice for the Summer

A worker-placement game about Persian ice making, for two to four players over TCP.

    stet build
    tmp/main --listen 127.0.0.1:9000

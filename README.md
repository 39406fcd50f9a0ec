# Party line
A base station for the beltpacks of a live show.

    stet build
    tmp/main --listen 127.0.0.1:7000 stage:2 cams:1

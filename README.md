# Party line
A base station for the beltpacks of a live show.

    stet build
    CONSOLE_TOKENS=director:$(openssl rand -hex 16) tmp/main --listen 127.0.0.1:7000 stage:2 cams:1

#!/bin/sh
# An empty door phrase stops the server, as any short one does. A scene can't show that, since its
# simulated machine leaves out an empty setting.
said=$(DOOR_PHRASE= timeout 20 "$PROGRAM" 2>&1)
[ $? = 2 ] && echo "$said" | grep "DOOR_PHRASE: needs at least 16 characters"

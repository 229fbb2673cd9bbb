# Volunteer Presence Roster
An XMPP presence server (RFC 6121) for a volunteer center.

    stet build
    tmp/main --port 5222 --domain center

# kbuckets
A bounded contact table for a peer-to-peer network. It keeps many contacts near your own identifier and few far away.

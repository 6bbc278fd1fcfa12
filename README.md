# Living Slang Dictionary

A dictionary server for Sheng, Nairobi's changing urban speech. It speaks lines of JSON over TCP.

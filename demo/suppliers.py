"""Pretend suppliers for trying the tuner: python3 suppliers.py [PORT [SECONDS]]

The path names the supplier. It prints a line for each search, and stops by itself.
"""
import asyncio
import json
import random
import sys
from urllib.parse import parse_qsl, urlsplit

# Each supplier's range of seconds to answer in, and its range of prices.
SUPPLIERS = {
    "/quick": ((0.03, 0.08), (100, 110)),
    "/cheap": ((0.30, 0.38), (70, 99)),
    "/sluggish": ((0.80, 0.90), (100, 120)),
    "/stuck": ((5, 5), (50, 60)),
}


async def serve(reader, writer):
    head = await reader.readuntil(b"\r\n\r\n")
    url = urlsplit(head.split()[1].decode())
    print(url.path, url.query, flush=True)
    status, body = "500 Broken", ""
    if url.path in SUPPLIERS:
        seconds, prices = SUPPLIERS[url.path]
        await asyncio.sleep(random.uniform(*seconds))
        offer = dict(parse_qsl(url.query), price=round(random.uniform(*prices), 2))
        status, body = "200 OK", json.dumps({"offers": [offer]})

    writer.write(f"HTTP/1.1 {status}\r\ncontent-length: {len(body)}\r\n\r\n{body}".encode())
    writer.close()


async def main(port=8900, seconds=600):
    await asyncio.start_server(serve, "127.0.0.1", port, backlog=4096)
    print("ready", flush=True)
    await asyncio.sleep(seconds)


asyncio.run(main(*map(int, sys.argv[1:])))
